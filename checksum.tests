// This is the check value in the catalog of CRCs.
expect crc64(0, "123456789") == 0x995d_c9bb_df19_39fa
expect crc64(crc64(0, "1234"), "56789") == 0x995d_c9bb_df19_39fa
