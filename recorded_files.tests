// Saved ledgers rely on this. It's the published check value of CRC-64/XZ.
expect checksum("123456789") == "995dc9bbdf1939fa"
