# The coordinator crashes just after the ring's invoice is saved, and before the brooch's is sent.
0s     job ring gold workshop invoicing
20ms   job brooch gold workshop invoicing
35ms   crash coordinator
200ms  restart coordinator

# There isn't enough gold for the chain.
1s     decline chain gold
1s     job chain gold workshop invoicing

# The tiara needs both of the old systems, and the repair needs neither.
2s     job tiara gold invoicing hallmarks
2s     job repair gold workshop

# The locket's invoice is saved, but the reply is lost and the package is down for a minute.
3s     job locket gold workshop invoicing
3s     lose from invoicing
3.05s  crash invoicing
63s    restart invoicing
