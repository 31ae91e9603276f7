# Reviews

## 2027-01-09, after "Ask next"

### What I tried
- The built server, in Chromium and by direct calls: a stranger, a removed co-host, a reused invitation, double clicks, two phones on one link, a link replaced while typing, a new report while recording a repair, reloads, a slow connection, and a kill and restart.
- A scripted relay, with 14 ways to refuse, put off or drop a mail. Names and notes with line breaks, control characters and emoji, and odd addresses.
- Pastes with extreme dates, seconds, CRLF and repeats. A list of 300 things, 1,000 bookings, and whether the browser knows each time zone.
- Scenes with long outages, the daily limit, moved checkouts, corrected zones, lost replies, and flags meeting repairs.

I found one bug, in guests' mail. I found none in the flag, the choice of questions, dates, faults or access.

### Bug: a relay that refuses the server's sender can cancel guests' mail for good
- **Input.** Add Maya and Noor, each with a good address and a checkout in five hours. For one minute, have the relay accept `MAIL FROM`, and answer each `RCPT TO` with `550 5.1.8 <app@example.com>: Sender address rejected: Domain not found`, where that address is MAIL_FROM. Then let it accept mail again. Some relays, such as Postfix by default, only report a bad sender at that step.
- **Right answer.** Both guests get their links once the relay is back. NOTES.md says "A refusal of the server's login or sender counts as an outage", and that after an outage what's still owed is sent. The code 5.1.8 means a bad sender's address, and says nothing against the guest's.
- **What it did.** Neither guest was mailed, even after a restart. The Guests screen says "Mail refused. Check the address." beside each correct address. Maya was mailed once the host replaced her link, and Noor never was. The server's log doesn't mention the refusals, so nothing points its operator to the setting. Every guest whose mail falls due meanwhile is affected, at any house.
- **The same happens** with `553 5.7.1 … Sender address rejected: not logged in` at that step. A sender's refusal in reply to `MAIL FROM` is tried again, as it should be, and a host's mail about a fault outlasted both of the replies above.

### For the owner to decide
I saw each of these. They follow NOTES.md or could fairly be wanted, but could hurt someone.
1. **Three repairs that nobody can try stop the whole inspection, and the flag with it.** Repair Heater, Sauna and Sled, and flag Smoke alarm. Eight guests in a row, over 24 days, got those three and answered "didn't use it". None was asked about the smoke alarm, and that goes on until a repair is tried or a host pauses one. The ticket puts a flagged thing first. This is NOTES.md's open question.
2. **A host may never be mailed about a fault.** The mail arrived after a 70-hour outage of the relay, but was dropped after a 74-hour one, and after a single `552 5.2.2` (mailbox full). The fault still shows on the site, but nothing there says that the mail failed. NOTES.md says that each is mailed, with no exception.
3. **Any other 5xx that's really about the relay's setup also ends a guest's mail,** and tells the host to check the address. I saw that for `554 5.7.1 Relay access denied`, and for `554 … Email address is not verified` about the sender, at the end of the message.
4. **A guest who hasn't arrived can take a flag off.** Flag Drain at 09:00. A one-night guest who checks out at 11:00 tomorrow can start at 11:30 today and answer fine, which confirms it and removes the flag. You settled this for repairs (2), before there were flags.
5. **A postponed guest may get no mail for their real stay.** Maya was due out on 2 March, and had her link and her reminder. The host then moved her checkout to 20 March. She got nothing more, so the only closing date that she was mailed is 5 March.
6. **Pasting the same bookings after correcting the time zone can add a guest twice.** Paste `Maya, 2027-03-01, 11:00, maya@example.com`, let her finish, and change UTC to Pacific/Auckland. Her checkout now shows as 2 March, so the same line adds a second stay and mails her a second link.
7. **Pausing a faulty thing hides the fault from the figures.** The house's card has no "faulty" badge, and its overview says "Faulty 0" with nothing under "Needs a repair". On the overview, only the Paused list still shows it.

A removed co-host could still answer by a link that they had copied, as you settled in (6).
