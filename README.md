# Totals That Keep Secrets

A broker that streams price totals over chosen groups of shops, and refuses any subscription that could be combined with others to expose one shop.
