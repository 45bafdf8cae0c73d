# Transfer Credit Decisions

An HTTP service that decides what a transfer student's courses are worth at their new college.
