# Linen circulation balance service

An HTTP service on Postgres where hotels and laundries confirm linen counts, settle disputed
deliveries and keep each owner's stock in balance.
