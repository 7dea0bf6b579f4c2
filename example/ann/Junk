From sender@example.org Thu Jan  7 08:00:00 2027
Message-ID: <pills@example.org>
X-Spam-Score: 9.4

Hello

From sender@example.org Thu Jan  7 08:00:00 2027
Message-ID: <prize@example.org>
X-Spam-Score: 7.2

Hello

From sender@example.org Thu Jan  7 08:00:00 2027
Message-ID: <loan@example.org>
X-Spam-Score: 4.1

Hello

From sender@example.org Thu Jan  7 08:00:00 2027
Message-ID: <offer@example.org>
X-Spam-Score: 5.1

Hello

