# Splitting City Modeling Areas

An HTTP service that cuts a city into modeling jobs of about a day's work, for contractors to claim.
