// The dialog for pasting many bookings at once.
import widgets/dialog
import ../../share/stay_details { max_pasted }
import ../../src/bookings { BadLine }

// `on.add` is given a sentence that says how it went.
pub view PasteDialog(house_id: Text, on.add: Text, on.close) {
  var bad_lines: List<BadLine> = []

  <dialog.Dialog aria-label="Paste your bookings" on.close={on.close()}>
    <form
      key={house_id}
      on.submit={
        @bad_lines = []
        match await Server.bookings.paste(house_id, form) {
          :done(added, skipped) =>
            await on.add("{added.with_noun("booking", "bookings")} added, {skipped} skipped.")
          :refused(lines) => @bad_lines = lines
        }
      }
    >
      <hgroup>
        <h2>"Paste your bookings"</h2>
        <p>
          "Each line has a name, a checkout day, and then optionally a time and an email address, with tabs or commas between them. For example:"
        </p>
      </hgroup>
      <div class="message">
        <div>"Maya, 2027-03-10"</div>
        <div>"Noor, 2027-03-14, 09:30, noor@example.com"</div>
        <div>"Olu, 2027-03-20, , olu@example.com"</div>
      </div>
      <div>
        <label>
          "Up to {max_pasted} bookings, one per line"
          <textarea name="text" rows="7" spellcheck="false" required></textarea>
        </label>
      </div>
      <small class="muted">
        "A blank time is your usual checkout. A name and day that you already have is skipped."
      </small>
      if not @bad_lines.is_empty() { <BadLines lines={@bad_lines}/> }
      <footer>
        <button type="button" on.click={on.close()}>"Cancel"</button>
        <button class="primary">"Add bookings"</button>
      </footer>
    </form>
  </dialog.Dialog>
}

view BadLines(lines: [BadLine]) {
  <div class="alert danger bad-lines" role="alert">
    <strong>"Nothing was added. Correct these lines, and try again."</strong>
    <ul>
      for line in lines {
        <li><p>"Line {line.number}: {line.reason}"</p><small>{line.text}</small></li>
      }
    </ul>
  </div>
}
