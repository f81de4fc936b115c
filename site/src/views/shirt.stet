// A shirt that's cut from one roll, with a sleeve and a pocket from another.
import ../desk
import ../rules/roll { Roll }

const torso = "M38 10 50 6Q60 12 70 6L82 10Q83 26 87 38V98Q60 106 33 98V38Q37 26 38 10Z"
const left_sleeve = "M38 10Q26 13 22 25L5 78 18 83 33 44V38Q37 26 38 10Z"
const right_sleeve = "M82 10Q94 13 98 25L115 78 102 83 87 44V38Q83 26 82 10Z"
const pocket = "M66 34H80V47L73 50 66 47Z"
const collar = "M50 3Q60 7 70 3L74 8 69 22 60 15 51 22 46 8Z"
const stitches = "M50 3 60 15 70 3M57.5 17V102M62.5 17V102M7 72 20 77M113 72 100 77M66 38H80"

pub view Shirt(body: Roll, sleeve: Roll) {
  live body_color = desk.lens.show(body.color)
  live sleeve_color = desk.lens.show(sleeve.color)

  <svg
    class="shirt"
    viewBox="0 0 120 106"
    role="img"
    aria-label="A shirt from {body.name}, with a sleeve from {sleeve.name}"
  >
    <path d={left_sleeve} style.fill="{@body_color}"/>
    <path class="torso" d={torso} style.fill="{@body_color}"/>
    <path class="sleeve" d={right_sleeve} style.fill="{@sleeve_color}"/>
    <path class="sewn" d={pocket} style.fill="{@sleeve_color}"/>
    <path class="sewn" d={collar} style.fill="{@body_color}"/>
    <path class="stitches" d={stitches}/>
    for y in 26..100 by 14 { <circle cx="60" cy={y} r="1.2"/> }
  </svg>
}
