# Notes

## Open questions about the spec
Each has an answer for now, which the app follows.

1. **Is a guest asked about a thing that's known to be broken?** Its date can't move until it's repaired, so it would soon be the most overdue and use up a question of every guest's. So it goes last in line, and is only asked about if there aren't three other things to ask.
2. **Who is "a later guest"?** One who both checks out and starts their form after the repair was recorded. A guest who had already left, or who already had their questions, may never have seen the repaired thing. One who has left isn't given it first either. The app doesn't know when a guest arrives, though, so a one-night guest's form can open, and clear a fault, a few hours before they've come. The alternative is to open forms nearer to checkout, or to have hosts enter arrivals.
3. **What's "most overdue"?** The earliest due date, whatever the thing's interval. A thing that nobody has confirmed is due from when it was listed. If fewer than three are overdue, those due soonest make up the three.
4. **What about a thing that nobody uses,** such as a fireplace in July? "Didn't use it" leaves it overdue, so it keeps being asked. The host is told after three such answers in a row, and can pause it. Until they do, three such things take every guest's questions, and nothing else is checked. The alternative is to rest a thing after such answers, though it's still the most overdue.
5. **Do guests need accounts?** No. Hosts sign in, and each guest gets a private link, since few would sign up on their way out of the door. Hosts hand out those links, so one who signs out could answer in a guest's place.
6. **Should removing a co-host end the guests' links?** It doesn't, since guests already have those. So until a host replaces or ends a link that the co-host copied, they can read that guest's answers, and while its form is open they can answer, and so clear a fault. The alternative is to replace every link at removal, and have the host send them again.
9. **May anyone become a host?** Yes, with no limit on their houses or guests but the server's memory. The alternative is invitations or a quota.
10. **May a guest tell when a thing was listed?** They can, from the id that's sent with each of their questions, though the page doesn't show it. The alternative is to send just the question's number.

## Rules that must always hold
**Who may see and do what**
- A *host* has an account. They see and change only the houses that they own or co-host, and can't tell what other houses exist.
- A house's *owner* is the host who added it. Only they invite and remove co-hosts or withdraw an invitation, though a co-host may leave.
- A *guest* has a link. They see the house's name and welcome, their own name and checkout, and their own questions and answers. They never see the rest of the list, when anything was confirmed, a repair, or another guest's name or answers.
- A host who is signed in can't start or answer a form at their own house.

**Questions**
- A guest gets three questions, or one for each thing if fewer than three are in use.
- Repaired things come first, and then the most overdue.
- Once a guest has started, neither their questions nor the moment of their checkout changes, even if the host rewords or pauses a thing, or corrects the time zone.
- A guest answers only their own questions, each of them once, and only while their form is open. Starting and answering take their current link.

**Dates and faults**
- Only an answer of "fine" refreshes a thing's date. "Didn't use it" changes nothing about the thing.
- An answer of "faulty" is *out of date* if, when it's given, the thing has a repair that was recorded at or after that guest's checkout. It then leaves the thing as it was, whether that's repaired, cleared since or faulty by another's report. Every other answer of "faulty" marks the thing as faulty, even if it had just been repaired.
- A guest who had left before a repair can neither clear it nor undo it.
- Only a guest's new answer marks a thing as faulty.
- Only a host records a repair, and only of a faulty thing, which then counts as repaired. If it was paused, that resumes it, so that the next guest checks it.
- A fault clears only after a host records a repair and a later guest reports it fine. Editing, pausing or deleting the thing can't clear it.
- Answers and repairs are never changed or erased.

## Other rules that a user would notice
- A form opens 24 hours before checkout, and closes 3 days after it. Checkout is in the house's time zone.
- A thing counts as confirmed when the guest answered, or at their checkout if that was earlier. Its date never moves back, and doesn't move while it has a fault.
- Of two things that are due at the same moment, the one that was listed first is asked first. Of two repairs, the earlier is.
- Two guests whose forms are open at once may get the same questions.
- A guest's stay can't be moved or removed once they've started, and a thing can't be deleted once a guest has been asked about it. It can be paused.
- A paused thing isn't asked about, and is left out of the house's figures. It keeps its date and any fault.
- A checkout can be entered from 3 days ago to 3 years ahead. At an hour that the clocks repeat or skip, it's the later moment.
- When a house's time zone changes, each guest who hasn't started, and whose form hasn't closed, keeps their link and the date and time that were shown, now in the new zone. A repeated or skipped hour is the later moment, and the limits on entering a checkout don't apply, so this can open or close a form. Every other stay keeps its moment.
- A search of the list goes by each thing's name, place and status.
- A house has up to 300 things, each with an interval of 1 to 3,650 days. A house can be renamed, but not deleted.
- An invitation to co-host works once, for a week, and a house has one at a time. A host can replace any link, and its questions stay the same.
- A link still shows its guest's name, questions and answers after the form has closed, until a host ends it.
- Each answer of "faulty" is mailed to every host of the house, with the guest's note but not their name.
- An out-of-date answer looks like any other to its guest. Its mail, and its line in the thing's history, say that the guest had left before the repair, and the mail doesn't ask for another to be recorded. A late answer that was saved before this rule did mark its thing, so it has no such words.
