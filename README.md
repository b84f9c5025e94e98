# Retirement Notices by Usage

An HTTP service that shows merchants only the interface retirements that their own traffic runs into.
