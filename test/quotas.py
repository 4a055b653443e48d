"""The server's quotas, as NOTES.md gives them."""
FACTS = 2000
PASSAGES = 1000
APPLICATIONS = 5000
QUESTIONS = 50
WORD_LIMIT = 10000
LINE_SIZE = 16384
VALUE_SIZE = 500
LIST_SIZE = 20
MENTIONS = 50
CHOICES = 1000
