// What a visitor sees, which is the idea of the app beside the sign-in form.
import icons { Icon }
import ./sign_in { SignInForm }

pub view Welcome() {
  <main>
    <section class="night dark">
      <div class="stack">
        <Icon name={icons.flame} class="flame"/>
        <h1>"How Long We Were Dark"</h1>
        <p>
          "Few of us know just when the power went, or when it came back. But each of us noticed something, and together we can show how long it must have been."
        </p>
        <div
          class="example"
          role="img"
          aria-label="A bar that's solid while a street was certainly dark, with pale ends"
        >
          <span>"Maybe"</span>
          <span class="certain">"Certainly dark"</span>
          <span>"Maybe"</span>
        </div>
        <p class="muted">
          "On at supper, off at bedtime, still off at dawn, and back by lunch: at least 8 hours, and at most 18."
        </p>
      </div>
    </section>
    <section><SignInForm/></section>
  </main>
}
