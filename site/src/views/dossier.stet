// All that one fish has been through: its visits, and what it remembers.
import ../art/tones
import ../rules/chronicle { Chronicle }
import ../rules/fish { Fish }
import ../rules/opinion
import ../wording { signed }

// `on.recall` gets the position of the incident that the player wants to look at.
pub view Dossier(fish: Fish, past: Chronicle, on.recall: Size) {
  live stance = opinion.opinion_of(fish, past.incidents)
  live visits = past.visits_of(fish)
  live memories = past.memories_of(fish)

  <h2 id="who">"{fish.title}, a {fish.kind()}"</h2>
  <p id="stance" style.color={tones.of_opinion(@stance)}>{@stance.label}</p>
  <h3>"Visits"</h3>
  if @visits.is_empty() { <p class="muted">"None yet."</p> }
  <ul class="visits">
    for i, visit in @visits key i { <li>{wording.visit(visit)}</li> }
  </ul>
  <h3>"Memories"</h3>
  if @memories.is_empty() { <p class="muted">"Nothing has made an impression yet."</p> }
  <ul class="memories">
    for memory in @memories key memory.moment {
      <li>
        <button class="plain" on.click={on.recall(memory.moment)}>
          <span>"{wording.memory(fish, past.incidents[memory.moment])} "</span>
          <b style.color={tones.of_impression(memory.impression)}>"{signed(memory.impression)} "</b>
          <small>"→ {signed(memory.trust_after)}"</small>
        </button>
      </li>
    }
  </ul>
}
