// A decoration for the sign-in screen.
import ./animals { AnimalIcon }

pub view BridgePicture() {
  <div class="bridge-picture" aria-hidden="true">
    <svg viewBox="0 0 360 130">
      <path
        class="river"
        d="M0 112q15-8 30 0t30 0 30 0 30 0 30 0 30 0 30 0 30 0 30 0 30 0 30 0 30 0v18H0z"
      />
      <path
        class="stone"
        d="M0 24h360v96h-16V92a48 48 0 0 0-96 0v28h-20V92a48 48 0 0 0-96 0v28h-20V92a48 48 0 0 0-96 0v28H0z"
      />
      <path class="railing" d="M0 8h360"/>
      <path class="railing posts" d="M4 16h356"/>
    </svg>
    <span style.left="14%"><AnimalIcon animal={:birds}/></span>
    <span style.left="78%"><AnimalIcon animal={:bats}/></span>
  </div>
}
