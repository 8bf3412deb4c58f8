From di at example.net  Thu Feb  1 08:00:00 2024
From: di at example.net (Di Park)
Date: Thu, 01 Feb 2024 08:00:00 +0000
Subject: Re: Release plan
Message-ID: <plan-4@example.net>
References: <plan@example.org> <plan-2@example.org>

The packages are ready.

From ann at example.org  Fri Feb  9 14:00:00 2024
From: ann at example.org (Ann Lee)
Date: Fri, 09 Feb 2024 14:00:00 +0000
Subject: Re: Typo in the manual
Message-ID: <typo-2@example.org>
In-Reply-To: <typo@example.net>

Fixed, thank you.

