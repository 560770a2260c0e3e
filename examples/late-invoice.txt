# The invoice is held up in the network, and the coordinator crashes meanwhile.
# Recovery finds no marker and blocks the job, so the invoice is turned away when it arrives.
# With a delay of 90ms it slips in between the search and the block, and the job commits.
0s     job ring gold workshop invoicing
0s     delay to invoicing 300ms
25ms   crash coordinator
100ms  restart coordinator
