lead,partner,prospect,received
A1,acme,ann@example.com,2026-01-05T09:00:00Z
B1,bolt,ann@example.com,2026-01-08T14:30:00Z
A2,acme,cy@example.com,2026-01-12T11:15:00Z
B2,bolt,bob@example.com,2026-01-20T16:45:00Z
A3,acme,cyrus@example.org,2026-01-27T08:05:00Z
