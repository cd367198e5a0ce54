// Bars for a dog's instincts and skills.
import ../rules/dog { Instincts, Level }

pub view Gauge(label: Str, amount: Level) {
  <div class="gauge">
    <span>{label}</span>
    <span class="bar" aria-hidden="true"><span style.width="{amount}%"></span></span>
    <b>{amount}</b>
  </div>
}

pub view InstinctGauges(instincts: Instincts) {
  <div class="gauges instincts">
    <Gauge label="Circle" amount={instincts.width}/>
    <Gauge label="Stare" amount={instincts.eye}/>
    <Gauge label="Rush" amount={instincts.rush}/>
  </div>
}
