# The Upside-Down Stamp

An auction game for three to six collectors, played over TCP with any line-by-line client.
