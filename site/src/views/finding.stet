// One answer to one of the teacher's questions, with any changes that they could make.
import icons { Icon }

pub type Tone = good | caution | trouble

pub view Finding(id: HtmlName, tone: Tone, title: Str, children: view()) {
  // A fix's button goes once it's been pressed, and the tabindex then keeps the focus here.
  <section id={id} class="finding {tone.name}" aria-labelledby="{id}-title" tabindex="-1">
    <span class="mark">
      match tone {
        :good => <Icon name={icons.check}/>
        :caution => <Icon name={icons.lightbulb}/>
        :trouble => <Icon name={icons.triangle_alert}/>
      }
    </span>
    <h2 id="{id}-title">{title}</h2>
    <div class="body">children()</div>
  </section>
}
