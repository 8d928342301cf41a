// What a visitor sees in place of any screen that needs an account.
import icons { Icon }
import ../../src/trees { Tree }
import ./layout { app_name }
import ./sign_in { SignInForm }
import ./tree_drawing { TreeDrawing }

const example = Tree {
  fruit: :pear,
  variety: "Williams",
  bridge: "Comice",
  root: "Quince A",
  height: :bush,
  soil: :loam,
}

pub view Welcome() {
  <main class="welcome">
    <div class="stack">
      <p class="name"><Icon name={icons.sprout}/>{app_name}</p>
      <h1>"Fruit trees, grafted to order"</h1>
      <p class="muted">
        "Choose the fruit you love, and tell us your soil and how much room you have. We'll find a root that suits, and bridge the two if they won't join."
      </p>
      <TreeDrawing tree={example}/>
    </div>
    <SignInForm/>
  </main>
}
