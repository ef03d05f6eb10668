# Accrual book

Accrues interest on bond positions daily, in whole cents, and keeps every trade and posting in a journal.
