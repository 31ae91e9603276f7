# Notes

## Open questions about the spec
There are none. The owner's answers to the earlier questions are among the rules below.

## Rules that must always hold
**Who may see and do what**
- A *host* has an account. They see and change only the houses that they own or co-host, and can't tell what other houses exist.
- A house's *owner* is the host who added it. Only they invite and remove co-hosts or withdraw an invitation, though a co-host may leave.
- A *guest* has a link. They see the house's name and welcome, their own name and checkout, their own questions and answers, and whether they have an address and have stopped it. They never see the rest of the list, when anything was confirmed, a repair, or another guest's name or answers.
- Only a house's hosts see a guest's email address.
- Only a house's hosts set its flag, and no guest is told that a thing is flagged.
- A host who is signed in can't start or answer a form at their own house. A guest's page that was opened while signed out counts as signed out until it's reloaded.

**Questions**
- A guest gets three questions, or one for each thing if fewer than three are in use.
- Repaired things come first, then the flagged thing, then the most overdue, then those that are resting when the guest starts, and known faults last.
- A repaired thing never rests, so no rest keeps it from the next guest.
- Once a guest has started, neither their questions nor the moment of their checkout changes, even if the host rewords or pauses a thing, or corrects the time zone.
- A guest answers only their own questions, each of them once, and only while their form is open. Starting and answering take their current link.

**Dates and faults**
- Only an answer of "fine" refreshes a thing's date. "Didn't use it" never refreshes a date or clears a fault. All that it can do is rest the thing.
- An answer of "faulty" is *out of date* if, when it's given, the thing has a repair that was recorded at or after that guest's checkout. It then leaves the thing as it was, whether that's repaired, cleared since or faulty by another's report. Every other answer of "faulty" marks the thing as faulty, even if it had just been repaired.
- A guest who had left before a repair can neither clear it nor undo it.
- Only a guest's new answer marks a thing as faulty.
- Only a host records a repair, and only of a faulty thing, which then counts as repaired. If it was paused, that resumes it, so that the next guest checks it.
- A fault clears only after a host records a repair and a later guest reports it fine. Editing, pausing or deleting the thing can't clear it.
- Every report that still needs a repair is shown with its fault, and only to that house's hosts.
- Answers and repairs are never changed or erased.
- Flagging a thing, or taking the flag off, changes no date, status, rest or figure.

**Mail to guests**
- A guest is *waiting* while their form is open, they have an address that isn't stopped, and either they have an unanswered question, or they haven't started and some thing is in use.
- A guest is mailed only while waiting, only at their current address, and only with their own current link.
- Mailing never starts a form, and a guest's mail tells them nothing that they may not see.
- Changing or clearing an address replaces the guest's link. Adding one keeps it.
- "Stop emailing me" stops that address for that stay, whatever a host edits later. The guest can still answer.
- A stay gets at most one reminder. Only an interrupted send may repeat a mail.
- Trouble with the sender, or with another guest's address, never costs a waiting guest their mail.
- One owner's houses together send at most 100 guest mails per UTC day.

**Pasting bookings**
- A paste adds all of its new bookings or none, and never changes an existing stay.

## Other rules that a user would notice
- A form opens 24 hours before checkout, and closes 3 days after it. Checkout is in the house's time zone.
- A thing counts as confirmed when the guest answered, or at their checkout if that was earlier. Its date never moves back, and doesn't move while it has a fault.
- Of two things that are due at the same moment, the one that was listed first is asked first. Of two repairs, the earlier is.
- An answer that's picked but not sent is marked "Not sent yet", and those are counted beside the guest's progress.
- Two guests whose forms are open at once may get the same questions.
- A guest's stay can't be moved or removed once they've started, and a thing can't be deleted once a guest has been asked about it. It can be paused.
- A paused thing isn't asked about, and is left out of the house's figures. It keeps its date and any fault.
- A checkout can be entered from 3 days ago to 3 years ahead. At an hour that the clocks repeat or skip, it's the later moment.
- The time zone box suggests only UTC and the zones under Africa, America, Antarctica, Arctic, Asia, Atlantic, Australia, Europe, Indian and Pacific, and only where what's typed, ignoring case, begins at the start of a word in the name. A hyphen separates words too, as in Port-au-Prince. Any zone's full name is accepted.
- When a house's time zone changes, each guest who hasn't started, and whose form hasn't closed, keeps their link and the date and time that were shown, now in the new zone. A repeated or skipped hour is the later moment, and the limits on entering a checkout don't apply, so this can open or close a form. Every other stay keeps its moment.
- A search of the list goes by each thing's name, place and status.
- A house has up to 300 things, each with an interval of 1 to 3,650 days. A house can be renamed, but not deleted.
- An invitation to co-host works once, for a week, and a house has one at a time. A host can replace any link, and its questions stay the same.
- A link still shows its guest's name, questions and answers after the form has closed, until a host ends it.
- Each answer of "faulty" is mailed to every host of the house, with the guest's note but not their name. README.md says how long that's tried for.
- A fault's card, and the dialog for its repair, have every report since the thing's last repair, newest first, each with its guest, time and note. They leave out those that were out of date.
- An out-of-date answer looks like any other to its guest. Its mail, and its line in the thing's history, say that the guest had left before the repair, and the mail doesn't ask for another to be recorded. A late answer that was saved before this rule did mark its thing, so it has no such words.

**Resting**
- A thing with no open fault *rests* when its three most recently given answers are all "didn't use it", including those that were saved before this rule. The rest ends 720 hours after the latest of them, so one more such answer begins another.
- Any other answer ends the rest and the run, even one that's out of date. Editing, pausing and resuming affect neither.
- Of two resting things, the one whose rest ends sooner is asked first, and then the one that was listed first. They still fill spare questions.
- Resting changes no date, status or figure. The list and the thing's screen say on what day the rest ends, by the house's calendar, unless the thing is paused. The preview has the order for a guest who starts now.

**The flag**
- "Ask next" *flags* a thing. Any host of the house can do that, or take the flag off. A house has one flag, so flagging another thing moves it. Flagging the same thing again changes nothing, not even when it was flagged.
- Each guest who starts while a thing is flagged gets it ahead of everything but repairs, however recently it was confirmed, and even if it's resting. Their other questions are chosen as usual, without repeating it.
- The flag comes off by itself when an answer of "fine" gives the thing a date later than when it was flagged, even from a guest who had started before that. It also comes off if the thing becomes faulty, or is paused or deleted. Otherwise it stays, as it does after an out-of-date answer of "faulty".
- Flagging is refused, with the reason, for a thing that's paused or has an open fault, repaired or not. Any flag stays where it was.
- The flag is taken off from the flagged thing's screen. If another host has just moved it, it stays where they put it.
- The list and the thing's screen show the flag, as well as the thing's status, due date and any rest. The preview gives it as the reason for asking.

**Addresses and mail**
- A malformed address is refused. Addresses are kept in lower case, so retyping one in capitals changes nothing. One that has letters outside ASCII, or no dot in its domain, counts as malformed.
- A waiting guest whose current link hasn't been mailed is sent it within 15 minutes. They're reminded once 24 hours have passed since both that mail and their checkout, if they're still waiting.
- Both mails give the guest's name, the house's name, the link, and when the form closes by the house's clock.
- Mail goes by the stay as it is at sending. After an outage or a restart, what's still owed is sent.
- If the relay refuses a guest's address for good, nothing more is tried with that link. README.md says which replies do that. Mail that an earlier release marked as refused stays so. A new link is tried afresh, and a refused reminder doesn't use up the stay's one.
- Mail over the daily limit waits, and what has been due longest goes first. A mail that the relay refuses or puts off doesn't count toward the limit. An interrupted one does, since it may have gone. Mail to hosts neither counts nor waits.
- Mail that's put off, or refused in a way that's tried again, keeps no other guest's waiting. For the rest of that day it goes after mail that hasn't been put off. If it's accepted later, it counts as usual, or waits for a day with room. Meanwhile its card says that it's due.
- Whoever has a guest's current link can stop their mail, before, while or after the form is open. That can't be undone. A guest who is removed and added again has a new stay, which isn't stopped.
- The Guests screen says of each guest: no address, when their mail is due, when it or the reminder went, stopped, refused, or closed without mail. Its times are by the house's clock. It also says if the mail is waiting for a thing to be in use, or if the guest finished before any was sent.
- Once a guest has finished or their form has closed, that screen tells of the stay's last mail if it was to their current address, even if the link has been replaced or ended since. It remembers only that mail, so an address that's changed back can show as unmailed.

**Pasted lines**
- A paste has up to 200 lines that aren't blank, including those that are skipped. Each has a name, a checkout day (2027-03-10), and then optionally a time (09:30 or 9:30) and an address. A missing or blank time is the house's usual checkout.
- Tabs separate the fields, or commas in a line with no tab, and there's no quoting. Spaces around fields are ignored, as are blank lines and empty fields at the end of a line. Blank lines still count in the numbering.
- A line is skipped if its name, ignoring case, and its day match an earlier line or any stay at the house, even a closed one. That holds whatever the rest of the line says. A stay's day is by the house's clock.
- If any other line is malformed or breaks a rule for adding a guest, nothing is added. Each such line is shown with its number and its first fault, and the text stays. Otherwise the page says how many were added and skipped.

**Settled by the owner,** with the numbers that they had as questions
- (1) A thing that's known to be broken goes last in line, and is only asked about if there aren't three other things to ask.
- (2) A *later guest* both checks out and starts their form after the repair was recorded. One who has left isn't given it first. The app doesn't know when a guest arrives, so a one-night guest's form can open, and clear a fault, a few hours before they've come.
- (3) The *most overdue* thing has the earliest due date, whatever its interval. One that nobody has confirmed is due from when it was listed. If fewer than three are overdue, those due soonest make up the three.
- (5) Guests have no accounts, only private links. Hosts hand those out, so one who signs out could answer in a guest's place.
- (6) Removing a co-host doesn't end the guests' links. Until a host replaces or ends one that the co-host copied, they can read that guest's answers, and answer while the form is open.
- (9) Anyone may become a host, with no limit on their houses or guests but the server's memory.
- (10) A guest can tell when a thing was listed, from the id that's sent with each of their questions.
