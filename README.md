# Receipts Back Into Sales

A TCP server that reads the text a cash register sends to its printer, and returns itemized sales.
