# Notes

## Rules that must always hold
**Who may see and do what**
- A *host* has an account. They see and change only the houses that they own or co-host, and can't tell what other houses exist.
- A house's *owner* is the host who added it. Only they invite and remove co-hosts or withdraw an invitation, though a co-host may leave.
- A *guest* has no account, only a private link. They see the house's name and welcome, their own name and checkout, their own questions and answers, and whether they have an address and have stopped it. They can tell when a thing was listed, from the id that's sent with its question. They never see the rest of the list, when anything was confirmed, a repair, what's flagged, or another guest's name or answers.
- Only a house's hosts see a guest's email address, or set the house's flag.
- A host who is signed in can't start or answer a form at their own house. Hosts hand out the links, so one who signs out could answer in a guest's place. A guest's page that was opened while signed out counts as signed out until it's reloaded.

**Questions**
- A guest gets three different things, or all that are in use if there are fewer. They're taken in this order, as things stand when the guest starts. A tie goes to the thing that was listed first.
  1. Things that were repaired before this guest's checkout, the earliest repair first.
  2. The flagged thing, however recently it was confirmed, and even if it's resting.
  3. Things with no open fault that aren't resting, the *most overdue* first. That's the one with the earliest due date, whatever its interval, and even if that date is still to come. A thing that nobody has confirmed is due from when it was listed.
  4. Resting things, first the one whose rest ends soonest.
  5. Things with any other open fault.
- A thing with an open fault never rests, so no rest keeps a repair from the next guest.
- Once a guest has started, neither their questions nor the moment of their checkout changes, even if the host rewords or pauses a thing, replaces their link or corrects the time zone.
- A guest answers only their own questions, each of them once, and only while their form is open. Starting and answering take their current link.

**Dates and faults**
- Only an answer of "fine" refreshes a thing's date. "Didn't use it" never refreshes a date or clears a fault. All that it can do is rest the thing.
- Only a guest's new answer of "faulty" marks a thing as faulty. It does so even if the thing had just been repaired, unless it's out of date.
- An answer of "faulty" is *out of date* if, when it's given, the thing has a repair that was recorded at or after that guest's checkout. It then leaves the thing as it was, whether that's repaired, cleared since or faulty by another's report. So a guest who had left before a repair can't undo it.
- Only a host records a repair, and only of a faulty thing, which then counts as repaired. If it was paused, that resumes it, so that the next guest checks it.
- A fault clears only after a host records a repair and a *later guest* reports it fine. That's one who both starts their form and checks out after the repair was recorded. Editing, pausing or deleting the thing can't clear it.
- Every report that still needs a repair is shown with its fault, and only to that house's hosts.
- Answers and repairs are never changed or erased.
- Flagging a thing, or taking the flag off, changes no date, status, rest or figure.

**Mail to guests**
- A guest is *waiting* while their form is open, they have an address that isn't stopped, and either they have an unanswered question, or they haven't started and some thing is in use.
- A guest is mailed only while waiting, only at their current address, and only with their own current link.
- Mailing never starts a form, and a guest's mail tells them nothing that they may not see.
- Changing or clearing an address replaces the guest's link. Adding one keeps it.
- "Stop emailing me" stops that address for that stay, whatever a host edits later. The guest can still answer.
- A stay gets at most one reminder. Only an interrupted send may repeat a mail.
- Trouble with the sender, or with another guest's address, never costs a waiting guest their mail.
- One owner's houses together send at most 100 guest mails per UTC day.

**Pasting bookings**
- A paste adds all of its new bookings or none, and never changes an existing stay.

## Other rules that a user would notice
**Houses and hosts**
- There's no limit on a host's houses or guests but the server's memory. A house can be renamed, but not deleted.
- A house has one invitation to co-host at a time.
- Removing a co-host doesn't end the guests' links. Until a host replaces or ends one that the co-host copied, they can read that guest's answers, and answer while the form is open.
- The time zone box suggests only UTC and the zones under Africa, America, Antarctica, Arctic, Asia, Atlantic, Australia, Europe, Indian and Pacific, and only where what's typed, ignoring case, begins at the start of a word in the name. A hyphen separates words too, as in Port-au-Prince. Any zone's full name is accepted.

**The list**
- A house has up to 300 things, each with an interval of 1 to 3,650 days.
- A paused thing isn't asked about, and is left out of the house's figures. It keeps its date and any fault.
- A search of the list goes by each thing's name, place and status.
- The list and a thing's screen show its status, its due date, any flag, and the day when any rest ends, by the house's calendar.
- The preview has the questions for a guest who starts now, and gives a flag as the reason for asking.

**Stays and forms**
- A form opens 24 hours before checkout, and closes 3 days after it. The app doesn't know when a guest arrives, so a one-night guest's form can open, and clear a fault, a few hours before they've come.
- A checkout is in the house's time zone, and can be entered from 3 days ago to 3 years ahead. At an hour that the clocks repeat or skip, it's the later moment.
- Those limits don't apply to a checkout that moves because the house's time zone has changed, so that can open or close a form. The guest keeps their link.
- A guest who has started can't be removed.
- Two guests whose forms are open at once may get the same questions.
- An answer that's picked but not sent is marked "Not sent yet", and those are counted beside the guest's progress.
- A host can replace any link. A link still shows its guest's name, questions and answers after the form has closed, until a host ends it.

**Faults**
- Each answer of "faulty" is mailed to every host of the house, with the guest's note but not their name.
- A fault's card, and the dialog for its repair, have every report since the thing's last repair, newest first, each with its guest, time and note. They leave out those that were out of date.
- An out-of-date answer looks like any other to its guest. Its mail, and its line in the thing's history, say that the guest had left before the repair, and the mail doesn't ask for another to be recorded.

**Resting**
- A thing with no open fault *rests* when its three most recently given answers are all "didn't use it". The rest ends 720 hours after the latest of them, so one more such answer begins another.
- Any other answer ends the rest and the run, even one that's out of date. Editing, pausing and resuming affect neither.
- Resting changes no date, status or figure.

**The flag**
- "Ask next" *flags* a thing. A house has one flag, so flagging another thing moves it.
- Flagging is refused, with the reason, for a thing that's paused or has an open fault, repaired or not. Any flag stays where it was.
- The flag comes off by itself when an answer of "fine" gives the thing a date later than when it was flagged, even from a guest who had started before that. It also comes off if the thing becomes faulty, or is paused or deleted. Otherwise it stays, as it does after an out-of-date answer of "faulty".
- A host takes the flag off from the flagged thing's screen. If another host has just moved it, it stays where they put it.

**Addresses and mail**
- A malformed address is refused. Addresses are kept in lower case, so retyping one in capitals changes nothing. One that has letters outside ASCII, or no dot in its domain, counts as malformed.
- A waiting guest whose current link hasn't been mailed is sent it within 15 minutes. That mail and the reminder give the guest's name, the house's name, the link, and when the form closes by the house's clock.
- Mail goes by the stay as it is at sending. After an outage or a restart, what's still owed is sent.
- Once the relay has refused a guest's address for good, a new link is tried afresh. A refused reminder doesn't use up the stay's one.
- Mail over the daily limit waits, and what has been due longest goes first. A mail that the relay refuses or puts off doesn't count toward the limit. An interrupted one does, since it may have gone. Mail to hosts neither counts nor waits.
- Mail that's put off, or refused in a way that's tried again, goes after other mail for the rest of that day. If it's accepted later, it counts as usual, or waits for a day with room. Meanwhile the guest's card says that their link's mail is due, but a reminder that's put off leaves it at "Link mailed".
- Whoever has a guest's current link can stop their mail, before, while or after the form is open. That can't be undone. A guest who is removed and added again has a new stay, which isn't stopped.
- The Guests screen says of each guest: no address, when their mail is due, when it or the reminder went, stopped, refused, or closed without mail. Its times are by the house's clock. It also says if the mail is waiting for a thing to be in use, or if the guest finished before any was sent.
- Once a guest has finished or their form has closed, that screen tells of the stay's last mail if it was to their current address, even if the link has been replaced or ended since.

**Pasted lines**
- A paste has up to 200 lines that aren't blank, including those that are skipped. Each has a name, a checkout day (2027-03-10), and then optionally a time (09:30 or 9:30) and an address. A missing or blank time is the house's usual checkout.
- Tabs separate the fields, or commas in a line with no tab, and there's no quoting. Spaces around fields are ignored, as are blank lines and empty fields at the end of a line. Blank lines still count in the numbering.
- A line is skipped if its name, ignoring case, and its day match an earlier line or any stay at the house, even a closed one. That holds whatever the rest of the line says. A stay's day is by the house's clock.
- If any other line is malformed or breaks a rule for adding a guest, nothing is added. Each such line is shown with its number and its first fault, and the text stays. Otherwise the page says how many were added and skipped.
