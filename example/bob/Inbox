From sender@example.org Thu Jan  7 08:00:00 2027
Message-ID: <offer@example.org>
X-Spam-Score: 5.1

Hello

From sender@example.org Thu Jan  7 08:00:00 2027
Message-ID: <photos@example.org>
X-Spam-Score: 1.8

Hello

From sender@example.org Thu Jan  7 08:00:00 2027
Message-ID: <news@example.org>
X-Spam-Score: 7.5

Hello

From sender@example.org Thu Jan  7 08:00:00 2027
Message-ID: <look@example.org>
X-Spam-Score: 0.2
Subject: Fwd: You won
Content-Type: message/rfc822

Message-ID: <prize@example.org>
X-Spam-Score: 7.2

Hello

