import ./advice_view { Advice }
import ./loom_view { LoomView }
import ./session
import ./tray_view { LetterTray }

fn press_key(event: KeyEvent) {
  if event.ctrl or event.meta or event.alt { return }
  if event.key == "Escape" { session.put_back() }
  if event.key == "Backspace" { session.erase() }
  if event.key.upper_ascii().bytes is [letter] and letter is 'A'..='Z' { session.write(letter) }
}

view Page() {
  <div class="workshop dark" on.keydown={press_key(event)}>
    <header><h1>"The Missing Woven Strip"</h1></header>
    <main>
      <section class="bench" aria-label="Loom">
        <Advice/>
        <div class="loom-room"><LoomView/></div>
        <div class="tools"><LetterTray/></div>
      </section>
    </main>
  </div>
}
