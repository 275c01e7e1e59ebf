# Alphabet Conversion Sessions

An HTTP service, written in Stet, that converts Kazakh documents from Cyrillic to Latin letters.
`stet build` writes the program to tmp/main.
