# Council Voting Records

An HTTP service that derives attendance, quorum and voting agreement from a clerk's running record
of who entered, left, stepped aside and voted.
