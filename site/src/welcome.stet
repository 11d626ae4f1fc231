// What a visitor sees: the idea, with a made-up example, beside the sign-in form.
import icons { Icon }
import ./bars { Bars }
import ./sign_in { SignInForm }

pub view Welcome() {
  <main class="welcome">
    <div class="stack">
      <p class="brand with-icon"><Icon name={icons.croissant}/>"The Only Bakery Sponsor"</p>
      <h1>"Back a good cause. Be the only one in your trade."</h1>
      <p>
        "Offer to sponsor one of our events. Offer more, and you could be its only bakery, or its only insurer. No other business sees your amounts."
      </p>
    </div>
    <SignInForm/>
    <div class="stack">
      <Bars
        exclusive_label="One bakery, alone"
        exclusive={900}
        ordinary_label="Three, together"
        ordinary={700}
        scale={900}
      />
      <p class="muted">
        "We weigh each trade's best exclusive offer against its ordinary ones added up. A tie favors the ordinary sponsors."
      </p>
    </div>
  </main>
}
