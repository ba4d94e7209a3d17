// What a visitor sees.
import ../../share/measures { Foot }
import ./footprint { Footprint }
import ./sign_in { SignInForm }

pub view Welcome() {
  <main class="welcome">
    <div>
      <h1>"The Missing Footprint"</h1>
      <p>
        "Each season the sand gives up different prints. Put the seasons together, and the animal's own rhythm shows where the next may lie."
      </p>
      <div class="walk" aria-hidden="true">
        for step in 0..7 {
          foot = if step % 2 == 0 { Foot.left } else { Foot.right }
          <span class={foot.name} class.buried={step == 4}>
            <Footprint foot={foot} look={if step == 4 { :predicted } else { :named }}/>
          </span>
        }
      </div>
    </div>
    <SignInForm/>
  </main>
}
