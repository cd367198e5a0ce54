// What the winter took from the dogs in work.
import ../home

pub view WinterNews() {
  if not home.farm.wintered().is_empty() {
    <section class="winter" aria-label="Over the winter">
      <strong>"Over the winter"</strong>
      <ul>
        for (dog, lost) in home.farm.wintered() key dog.year {
          <li>
            "{dog.name} lost " <span class="count">"{lost.balance} balance,"</span> " "
            <span class="count">"{lost.steadiness} steadiness"</span> " and "
            <span class="count">"{lost.range} range."</span>
          </li>
        }
      </ul>
    </section>
  }
}
