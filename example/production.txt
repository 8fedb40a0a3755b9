Title: The Long Way Home
From: Sam Okafor <sam@example.com>
To: Priya Raman <priya@example.com>
To: lee@example.com
