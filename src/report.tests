expect file_name(7, 9_999) == "0007.slt"
expect file_name(7, 10_000) == "00007.slt"
