# Theme Pack Update Rights

An HTTP service that decides which releases of an artist's themes each buyer is entitled to, and
prices renewals and bundle upgrades around what they already own.
