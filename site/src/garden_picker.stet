// The choices of soil and height.
import ../../share/garden { Height, Soil }
import ./tree_drawing { soil_color, typical_meters }

pub view SoilPicker(edit soil: Soil) {
  <fieldset>
    <legend>"What's your soil like?"</legend>
    <div class="choices">
      for choice in Soil.all {
        <label class="choice">
          <input
            type="radio"
            name="soil"
            aria-label={choice.label}
            checked={@soil == choice}
            on.change={@soil = choice}
          />
          <span class="swatch" style.background-color={soil_color(choice)}></span>
          <span><strong>{choice.label}</strong><small>{choice.hint}</small></span>
        </label>
      }
    </div>
  </fieldset>
}

pub view HeightPicker(edit height: Height) {
  <fieldset>
    <legend>"How tall should it grow?"</legend>
    <div class="choices">
      for choice in Height.all {
        <label class="choice">
          <input
            type="radio"
            name="height"
            aria-label={choice.label}
            checked={@height == choice}
            on.change={@height = choice}
          />
          <Silhouette height={choice}/>
          <span><strong>"{choice.label}, {choice.span}"</strong><small>{choice.hint}</small></span>
        </label>
      }
    </div>
  </fieldset>
}

// The drawing's units are meters.
view Silhouette(height: Height) {
  <svg class="silhouette" viewBox="-2.5 -6.6 5 6.6" aria-hidden="true">
    <g transform="scale({typical_meters(height)})">
      <rect x="-0.04" y="-0.4" width="0.08" height="0.4" fill="#8f6a3d"/>
      <circle cy="-0.66" r="0.34" fill="#5c9441"/>
    </g>
  </svg>
}
