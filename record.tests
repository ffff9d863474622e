expect unseal([erased; seal_size]) is none and unseal([u8(0); seal_size]) is none
