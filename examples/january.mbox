From ann@example.org Mon Jan 15 10:00:00 2024
From: Ann Lee <ann@example.org>
To: dev@lists.example.org
List-Post: <mailto:dev@lists.example.org>
Date: Mon, 15 Jan 2024 10:00:00 +0000
Subject: Release plan
Message-ID: <plan@example.org>

Shall we release in March?

From bo@example.org Mon Jan 15 12:30:00 2024
From: Bo Diaz <bo@example.org>
To: dev@lists.example.org
Cc: Ann Lee <ann@example.org>, Di Park <di@example.net>
List-Post: <mailto:dev@lists.example.org>
Date: Mon, 15 Jan 2024 13:30:00 +0100
Subject: Re: Release plan
Message-ID: <plan-2@example.org>
In-Reply-To: <plan@example.org>

That suits me. Di, what about the packages?

From ann@example.org Tue Jan 16 09:00:00 2024
From: Ann Lee <Ann+lists@Example.org>
To: dev@lists.example.org
List-Post: <mailto:dev@lists.example.org>
Date: Tue, 16 Jan 2024 09:00:00 +0000
Subject: Re: Release plan
Message-ID: <plan-3@example.org>
In-Reply-To: <plan-2@example.org>
References: <plan@example.org> <plan-2@example.org>

March it is.

From cy@example.net Mon Jan 22 16:00:00 2024
From: Cy Okafor <cy@example.net>
To: dev@lists.example.org
List-Post: <mailto:dev@lists.example.org>
Date: Mon, 22 Jan 2024 11:00:00 -0500
Subject: Typo in the manual
Message-ID: <typo@example.net>

Page 3 says "teh".

