// Small pictures of fruit.
import ../../share/garden { Fruit }

table skin(fruit: Fruit) -> Literal {
  :apple   => "#cf4335"
  :pear    => "#c3bd45"
  :quince  => "#e8c030"
  :medlar  => "#a4713f"
  :plum    => "#7a3f8c"
  :apricot => "#ef9b38"
  :peach   => "#f08560"
  :cherry  => "#a51f38"
  :other   => "#d9822b"
}

pub view FruitIcon(fruit: Fruit) {
  <svg class="fruit-icon" viewBox="-13 -14 26 26" aria-hidden="true">
    <FruitShape fruit={fruit}/>
  </svg>
}

// This is about 20 units wide, and centered on the origin.
pub view FruitShape(fruit: Fruit) {
  <g fill={skin(fruit)}>
    <path
      d="M0 -5 Q0 -10 2 -12"
      fill="none"
      stroke="#6b4a2b"
      stroke-width="1.4"
      stroke-linecap="round"
    />
    <path d="M1.5 -10 Q6 -14 10 -11 Q6 -7 1.5 -10Z" fill="#5c9441"/>
    match fruit {
      :apple => <path d="M0 -5 C6 -9 11 -4 9.5 3 C8 9 4 11 0 9.5 C-4 11 -8 9 -9.5 3 C-11 -4 -6 -9 0 -5Z"/>
      :pear
        | :quince => <path d="M0 -8 C4 -8 3.5 -3 6 0 C10 6 6 11 0 11 C-6 11 -10 6 -6 0 C-3.5 -3 -4 -8 0 -8Z"/>
      :plum => <ellipse cy="2" rx="7.5" ry="9"/>
      :cherry => {
        <path
          d="M-5 2 Q-4 -5 1 -10 M6 2 Q5 -4 1 -10"
          fill="none"
          stroke="#6b4a2b"
          stroke-width="1.2"
        />
        <circle cx="-5" cy="5" r="5"/>
        <circle cx="6" cy="6" r="5"/>
      }
      else => <circle cy="2" r="8.5"/>
    }
    <ellipse cx="-4" cy="2.5" rx="1.2" ry="2.2" fill="white" opacity="0.4"/>
  </g>
}
