// The claim's layers, each of which can be picked to answer its question again.
import ../desk
import ../interview/claims { Claim }
import ../interview/layers { layers_of, outer_words }
import ../logic/wording { listed }
import ../notation/tidy { as_term }
import ./typeset { Math, Words }

pub view Structure(claimed: Claim) {
  <section class="structure">
    for name in claimed.lookalike_names() {
      <p class="alert warning lookalike">
        <span>
          <Math text={name}/>
          " is a name of its own, and is unrelated to "
          <Math text={name.first_chars(1)}/>
          ". A term is written "
          <code>{as_term(name)}</code>
          "."
        </span>
      </p>
    }
    <h2>"Your claim, layer by layer " <small>"Pick one to change it."</small></h2>
    <ol>
      for layer in layers_of(claimed.formula) key layer.path {
        <li style.--depth="{layer.path.size}">
          <button
            class="plain"
            class.is-unread={layer.formula is :unread(_)}
            aria-current={if desk.question == :shape(layer.path) { "true" }}
            on.click={desk.look_at(:part(layer.path))}
          >
            <Words phrase={outer_words(layer.formula)}/>
          </button>
        </li>
      }
    </ol>
    escaped = claimed.escaped_names()
    if not escaped.is_empty() {
      <p class="alert warning">
        <span>
          "You use "
          <Words phrase={listed(escaped)}/>
          " outside the part that introduces it. Out there it counts as something else, which is fixed throughout. If that’s not what you meant, move the quantifier outward."
        </span>
      </p>
    }
  </section>
}
