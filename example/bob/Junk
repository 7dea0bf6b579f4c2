From sender@example.org Thu Jan  7 08:00:00 2027
Message-ID: <pills@example.org>
X-Spam-Score: 9.4

Hello

From sender@example.org Thu Jan  7 08:00:00 2027
Message-ID: <watches@example.org>
X-Spam-Score: 6.3

Hello

From sender@example.org Thu Jan  7 08:00:00 2027
Message-ID: <lottery@example.org>
X-Spam-Score: 12

Hello

From sender@example.org Thu Jan  7 08:00:00 2027
Message-ID: <crypto@example.org>
X-Spam-Score: n/a

Hello

