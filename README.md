# lossburst

Learns a satellite link's hidden good and bad spells from a log of probe results. It's being built,
and so far counts the probes and their losses.
