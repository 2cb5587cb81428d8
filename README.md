# Yarn Out With Subcontractors

An HTTP service on Postgres that follows a mill's cashmere through outside dyers, winders and knitters, in dry grams.
