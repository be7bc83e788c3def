# crashdump
Chooses the most useful bytes of a crashed machine to fit a dump of a few kilobytes, and reads them back.
