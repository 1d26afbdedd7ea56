// The head of a tulip, whose foot is at the origin. Its styles open, dim or wilt it.
import ../rules/outlook { Standing }
import ../rules/plans { Person }

pub view Tulip(standing: Standing, owner: Person) {
  <g class="tulip {standing.name} {owner.name}">
    <g class="left"><Petal/></g>
    <g class="right"><Petal/></g>
    <g class="middle"><Petal/></g>
  </g>
}

view Petal() {
  <path class="petal" d="M0 0C-19 -2 -17 -29 0 -44C17 -29 19 -2 0 0Z"/>
  <path class="flame" d="M0 -2C-8 -8 -9 -16 -7 -25L-3 -15L0 -36L3 -15L7 -25C9 -16 8 -8 0 -2Z"/>
}

pub view TulipIcon(standing: Standing, owner: Person) {
  <svg
    class="tulip-icon"
    viewBox={if standing == :collapsed { "-12 -36 60 60" } else { "-30 -52 60 60" }}
    aria-hidden="true"
  >
    <Tulip standing={standing} owner={owner}/>
  </svg>
}
