# Client Account Recovery Chains

An HTTP service on Postgres that follows which accounts are used to recover which others, so that
an assistant's departure never locks a client out.
