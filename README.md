# Wiki Facts by Patch

An HTTP service for a game wiki, which tracks when each statistic was true. It keeps its data in Postgres.
