# rowlit

A library for C programs that reads, compares and writes the rows of a PostgreSQL text export.
