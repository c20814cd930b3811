// Passing a class's things from the teacher's browser to a student's, by a link.
import browser
import icons { Icon }
import router
import widgets/dialog
import widgets/toasts
import ../rules/link
import ../rules/samples { is_untouched_sample }
import ../rules/thing { Entry }
import ../state/classroom

// The page's own address, without any things that it came with.
live bare_address: Text = router.url.cut('#').0

pub view ShareButton() {
  var address: Text? = none

  <button
    class="icon ghost"
    aria-label="Share"
    data-tip="Share with your class"
    disabled={classroom.entries.is_empty()}
    on.click={@address = "{window.origin}{@bare_address}#{link.pack(classroom.entries)}"}
  >
    <Icon name={icons.share_2}/>
  </button>
  if @address is some(text) {
    <dialog.Dialog aria-label="Share with your class" on.close={@address = none}>
      <div class="stack">
        <h2>"Share with your class"</h2>
        <p>
          "This link holds a copy of your things. Whoever opens it can put them on their own ladder."
        </p>
        <input readonly aria-label="Link" value={text}/>
        <div class="row">
          <button class="ghost end" on.click={@address = none}>"Close"</button>
          <button class="primary" autofocus on.click={await copy_link(text)}>
            "Copy the link"
          </button>
        </div>
      </div>
    </dialog.Dialog>
  }
}

fn copy_link(address: Str) {
  is_copied = await Clipboard.write(address)
  toasts.show(
    if is_copied { "Copied." } else { "This browser wouldn't copy it, so select it yourself." }
  )
}

// A link changes nothing until the person says what to do with it.
pub view Invitation() {
  if router.fragment().starts_with(link.prefix) {
    <dialog.AlertDialog aria-label="Shared things" on.close={dismiss()}>
      <div class="stack">
        if link.unpack(router.fragment()) is some(entries) {
          <h2>"This link has {entries.size.with_noun("thing", "things")} for your ladder"</h2>
          <p>{entries.map(entry => entry.name).join(" · ")}</p>
          <div class="row">
            <button class="ghost end" on.click={dismiss()}>"Not now"</button>
            <button on.click={replace_mine(entries)}>"Replace mine"</button>
            <button class="primary" autofocus on.click={add_to_mine(entries)}>"Add to mine"</button>
          </div>
        } else {
          <h2>"This link can't be read"</h2>
          <p>"It may have been cut short, so ask for it again."</p>
          <button on.click={dismiss()}>"Close"</button>
        }
      </div>
    </dialog.AlertDialog>
  }
}

fn add_to_mine(entries: List<Entry>) {
  classroom.receive(entries)
  dismiss()
}

action replace_mine(entries: List<Entry>) {
  skip if running

  named = classroom.surplus(entries)
  if not named.all(is_untouched_sample) {
    agrees = await dialog.confirm(
      "This will remove {named.size} of your things",
      detail: named.map(ours => ours.entry.name).join(" · "),
      accept: "Remove them",
      decline: "Keep them",
      is_destructive: true,
    )
    if not agrees { return }
  }

  classroom.replace(named, entries)
  dismiss()
}

fn dismiss() { router.replace(safe_href(@bare_address) else "/") }
