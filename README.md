# Drainage model simplifier

An HTTP service on Postgres that makes a drainage model coarser, by merging neighboring basins.
