# Restricted key issue register

An HTTP service in which a locksmith shop records the restricted keys that it copies.
