// What a visitor sees.
import ./sign_in { SignInForm }

pub view Welcome() {
  <main class="welcome">
    <div class="stack">
      <p class="name"><Berry/>"Strawberry Peak"</p>
      <h1>"Every berry picked, one week at a time."</h1>
      <p class="muted">
        "One planting plan for all the farms that share a picking fleet. See the weeks when the crop will outrun the machines, while there's still time to plant around them."
      </p>
      <Peak/>
    </div>
    <div class="stack">
      <SignInForm/>
      <p class="muted invited">"New here? Your picking service will send you an invitation."</p>
    </div>
  </main>
}

// A harvest that rises above the fleet's capacity, as a decoration.
view Peak() {
  <svg class="peak" viewBox="0 0 260 100" aria-hidden="true">
    for i, height in [8, 16, 28, 44, 62, 84, 98, 90, 70, 52, 36, 22, 12] key i {
      <rect class="over" x={i * 20 + 1} y={100 - height} width="17" height={height} rx="2"/>
      picked = min(height, 62)
      <rect x={i * 20 + 1} y={100 - picked} width="17" height={picked}/>
    }
    <line x1="0" x2="260" y1="38" y2="38"/>
  </svg>
}

pub view Berry() { <img src="/berry.svg" alt="" width="28" height="28"/> }
