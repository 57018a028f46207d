// What a visitor sees.
import ../../src/garden { Founder }
import ../../src/plan { Bar, Chart }
import ./flower { Flower }
import ./sign_in { SignInForm }

pub view Welcome() {
  <div class="welcome">
    <div aria-hidden="true"><Flower chart={emblem()}/></div>
    <h1>"Keeping Every Founder"</h1>
    <p class="muted">
      "Plan this season's crosses together, and see which wild ancestors are fading."
    </p>
  </div>
  <SignInForm/>
}

// These shares are made up, since a visitor may not see the garden's.
fn emblem() -> Chart {
  shares = [16.0, 14.0, 15.0, 12.0, 5.0, 13.0, 11.0, 14.0]
  bars = List.filled_by(shares.size, i => Bar {
    founder: Founder { id: i, name: "", hue: 25 + 45 * i },
    percent: shares[i],
    standing: if shares[i] < 6.0 { :fading } else { :kept },
  })

  Chart { bars, unknown_percent: 0.0, cross_count: 0, even_percent: 12.5, effective_founders: 0.0 }
}
