// What a visitor sees around the sign-in form, the password screens and the error page.
import /share/classes { Strip }
import /share/points { Run }
import ./layout { Brand, Layout }
import ./requests/strip { StakeStrip }

const emblem = Strip {
  run: Run { first: 120, last: 126 },
  classes: [:new, :new, :new, :redesigned, :redesigned, :repeat, :repeat],
}

pub view Porch(children: view()) {
  <main class="flow narrow porch">
    <Brand/>
    <p class="muted">
      "Ask the survey crew for stakes, and see which are new, redesigned or repeats."
    </p>
    <div aria-hidden="true"><StakeStrip strip={emblem}/></div>
    children()
  </main>
}

pub view PorchLayout(children: view()) in Layout { <Porch>children()</Porch> }
