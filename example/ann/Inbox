From sender@example.org Thu Jan  7 08:00:00 2027
Message-ID: <lunch@example.org>
X-Spam-Score: -1.2

Hello

From sender@example.org Thu Jan  7 08:00:00 2027
Message-ID: <minutes@example.org>
X-Spam-Score: 0.4

Hello

From sender@example.org Thu Jan  7 08:00:00 2027
Message-ID: <receipt@example.org>
X-Spam-Score: 4.6

Hello

