# Reviews

## 2027-01-09, after "Ask next"

### What I tried
- The built server, in Chromium and by direct calls: a stranger, a removed co-host, a reused invitation, double clicks, two phones on one link, a link replaced while typing, a new report while recording a repair, reloads, a slow connection, and a kill and restart.
- A scripted relay, with 14 ways to refuse, put off or drop a mail. Names and notes with line breaks, control characters and emoji, and odd addresses.
- Pastes with extreme dates, seconds, CRLF and repeats. A list of 300 things, 1,000 bookings, and whether the browser knows each time zone.
- Scenes with long outages, the daily limit, moved checkouts, corrected zones, lost replies, and flags meeting repairs.

I found one bug, in guests' mail. I found none in the flag, the choice of questions, dates, faults or access.

### Bug: a relay that refuses the server's sender can cancel guests' mail for good
- **Input.** Add Maya and Noor, each with a good address and a checkout in five hours. For one minute, have the relay accept `MAIL FROM`, and answer each `RCPT TO` with `550 5.1.8 <app@example.com>: Sender address rejected: Domain not found`, where that address is MAIL_FROM. Then let it accept mail again. Some relays, such as Postfix by default, only report a bad sender at that step.
- **Right answer.** Both guests get their links once the relay is back. NOTES.md says "A refusal of the server's login or sender counts as an outage", and that after an outage what's still owed is sent. The code 5.1.8 means a bad sender's address, and says nothing against the guest's.
- **What it did.** Neither guest was mailed, even after a restart. The Guests screen says "Mail refused. Check the address." beside each correct address. Maya was mailed once the host replaced her link, and Noor never was. The server's log doesn't mention the refusals, so nothing points its operator to the setting. Every guest whose mail falls due meanwhile is affected, at any house.
- **The same happens** with `553 5.7.1 … Sender address rejected: not logged in` at that step. A sender's refusal in reply to `MAIL FROM` is tried again, as it should be, and a host's mail about a fault outlasted both of the replies above.

### For the owner to decide
I saw each of these. They follow NOTES.md or could fairly be wanted, but could hurt someone.
1. **Three repairs that nobody can try stop the whole inspection, and the flag with it.** Repair Heater, Sauna and Sled, and flag Smoke alarm. Eight guests in a row, over 24 days, got those three and answered "didn't use it". None was asked about the smoke alarm, and that goes on until a repair is tried or a host pauses one. The ticket puts a flagged thing first. This is NOTES.md's open question.
2. **A host may never be mailed about a fault.** The mail arrived after a 70-hour outage of the relay, but was dropped after a 74-hour one, and after a single `552 5.2.2` (mailbox full). The fault still shows on the site, but nothing there says that the mail failed. NOTES.md says that each is mailed, with no exception.
3. **Any other 5xx that's really about the relay's setup also ends a guest's mail,** and tells the host to check the address. I saw that for `554 5.7.1 Relay access denied`, and for `554 … Email address is not verified` about the sender, at the end of the message.
4. **A guest who hasn't arrived can take a flag off.** Flag Drain at 09:00. A one-night guest who checks out at 11:00 tomorrow can start at 11:30 today and answer fine, which confirms it and removes the flag. You settled this for repairs (2), before there were flags.
5. **A postponed guest may get no mail for their real stay.** Maya was due out on 2 March, and had her link and her reminder. The host then moved her checkout to 20 March. She got nothing more, so the only closing date that she was mailed is 5 March.
6. **Pasting the same bookings after correcting the time zone can add a guest twice.** Paste `Maya, 2027-03-01, 11:00, maya@example.com`, let her finish, and change UTC to Pacific/Auckland. Her checkout now shows as 2 March, so the same line adds a second stay and mails her a second link.
7. **Pausing a faulty thing hides the fault from the figures.** The house's card has no "faulty" badge, and its overview says "Faulty 0" with nothing under "Needs a repair". On the overview, only the Paused list still shows it.

A removed co-host could still answer by a link that they had copied, as you settled in (6).

## 2027-01-09, a second review of the same code

### What I tried
I looked where the first review didn't, and didn't try its findings again. Unless it says "scenes", this was the built server, in Chromium or by direct calls.
- A relay that puts off some addresses and takes the rest, for 22 minutes. 800 such addresses didn't delay another owner's mail.
- Accounts: joining with a taken address, a reset, a session that ends under an open dialog or a guest's form, another person signing in there, Back after signing out, and signing in beside an open guest link.
- An upgrade from an early version's data, with its pages still open, and a rollback. A data file cut short, a linked or missing data folder, missing mail settings, and whether the log has links or addresses.
- The list's search and sorting, the time zone picker, four browser locales, two guests on one tablet, nine tabs, a guest who's offline, and jumping between houses or things with a dialog or an edit open.
- Pastes of up to 2 MB, with odd separators and Unicode. 200 houses of 60 things, and a new time zone for 20,000 stays. Each took well under a second to show or save.
- Scenes with pages left open while a form opens and closes, and with an address that's changed and changed back.

I couldn't try a backup, since this toolchain has no out/backup to give.

I found three bugs, of which the last two are small. I found none in the flag, the choice of questions or one host's privacy from another.

### Bug: mail that the relay puts off takes up the daily limit, so good addresses aren't mailed
- **Input.** Have the relay answer `RCPT TO` for one domain with `450 4.1.2 Recipient address rejected: Domain not found`, and accept the rest. Paste 100 guests at that domain who check out at 09:00 today, and then Maya, with a good address and a checkout at 11:00. The owner has sent nothing today.
- **Right answer.** Maya gets her link within 15 minutes. NOTES.md says "A mail that the relay refuses or puts off doesn't count toward the limit", so all 100 are left.
- **What it did.** After 22 minutes the owner had sent no mail, and Maya's had never been tried. Her card said "Mail due now" throughout. Once one of the other guests was removed, her mail went within a minute.
- **One mistyped address is enough on a busy day.** With one such guest at 09:00 and 100 good ones at 11:00, only 99 were mailed. The last waited in the same way, until the mistyped guest was removed. That guest's card also just says "Mail due now", so nothing shows the host which address is the trouble.

### Bug: a host who is signed in can answer for a guest, from a tab that they opened earlier
- **Input.** Grill has been repaired, and Maya's form is open. While signed out, the owner opens her link. They sign in from a second tab of the same browser, go back to the first, press "Show my questions", and answer Grill fine.
- **Right answer.** Starting and answering are refused. NOTES.md has "A host who is signed in can't start or answer a form at their own house" among the rules that must always hold, and README.md calls it proved.
- **What it did.** It gave no warning and took both. The fault cleared, and the history says that Maya found it fine, while the owner was still signed in. Only after a reload did that tab say "you can look but not answer".
- This gives a host no new power, since they could sign out (5). The server does refuse a call that's made as the host, so the proof isn't wrong.

### Bug: "Closed without mail" for an address that was mailed
- **Input.** In a scene, Maya's link is mailed to maya@example.com. The host changes her address to b@example.com, which is mailed too. After her form has closed, they change it back.
- **Right answer.** "Link mailed", with the first mail's time. NOTES.md says that the Guests screen then "tells of the last mail to their current address, even if the link has been replaced or ended since".
- **What it did.** Her status is "Closed without mail".

### For the owner to decide
I saw each of these. They follow NOTES.md or could fairly be wanted, but could hurt someone.
1. **Typing an offset as the time zone picks the opposite one.** "GMT+2" offers only Etc/GMT+2, which is two hours *behind* UTC, and nothing says so. An 11:00 checkout in Athens was then saved as 13:00 UTC, four hours late, and that moment decides who counts as a later guest. "GMT-5" is ten hours out. "EST" and Enter picks America/Creston, which is two hours out.
2. **A second report of a fault hides the first one's note.** Ola reports Grill faulty with "Smells of gas", and Pia then reports it with no note. "Needs a repair" shows only Pia's, with no sign that there was another. The note is still in the history.
3. **A host who looks at a guest's link can stop that guest's mail for good, with one click.** The page says "you can look but not answer", but still offers "Stop emailing me", and doesn't ask first. The Guests screen then says "Mail stopped by the guest".
4. **A click just outside the paste dialog throws its text away.** That includes a refused paste that the host is correcting. There's no question or notice, and the dialog reopens empty.
5. **An answer can confirm something that its guest never saw.** Rui is asked about Light, and the host renames that to Smoke alarm. Rui's "fine" then confirms Smoke alarm, and its history doesn't say what he was asked. In a scene, a guest who had left on 27 February was asked about a heater that was listed on 1 March, and confirmed it as of 27 February.
6. **A Turkish name in capitals counts as another guest.** `IŞIK, 2027-03-05` and `Işık, 2027-03-05` were both added, though a paste ignores case.
