# A short question, and a long answer.
scenario big-reply
a sends 10
b sends 70000

# The last byte comes late, and its final acknowledgment is torn in two.
scenario late-tail
a sends 100
a hold byte 99 for 500ms
a hold FIN 2  # only the probe repeats its FIN
b split FIN_ACK 1 after 3
