# lookahead
A Stet package that finds where a calculation over time uses information that it couldn't yet have
had, and measures how far it peeks.
