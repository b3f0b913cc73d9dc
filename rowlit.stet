// Reads, compares and writes the rows of a PostgreSQL text export.

must only panic explicitly
