// A drawing of each room, which gathers mess as its chores are left. An indoor one is 200 wide and
// 120 high, and its floor begins at 104. The top is kept clear for the room's label.
import ../rules/chores { Room }
import ../rules/jobs { Condition }

pub view Scene(room: Room, condition: Condition) {
  live is_untidy = condition != :fresh

  <svg viewBox="0 0 {if room == :outside { 480 } else { 200 }} 120" aria-hidden="true">
    if room != :outside {
      <rect class="wall in-{room.name}" width="200" height="120"/>
      <rect class="floor" y="104" width="200" height="16"/>
    }
    match room {
      :kitchen => <Kitchen is_untidy={@is_untidy}/>
      :living => <LivingRoom is_untidy={@is_untidy}/>
      :bathroom => <Bathroom is_untidy={@is_untidy}/>
      :laundry => <Laundry is_untidy={@is_untidy}/>
      :hall => <Hall is_untidy={@is_untidy}/>
      :outside => <Garden is_untidy={@is_untidy}/>
    }
    if condition == :fresh { <Sparkles/> }
    if condition is :slipping | :neglected {
      if room == :outside { <Weeds/> } else { <Dust/> }
    }
    if condition == :neglected and room != :outside { <Cobweb/> }
  </svg>
}

view Kitchen(is_untidy: Bool) {
  <rect class="white" x="12" y="40" width="34" height="68" rx="5"/>
  <path d="M12 64h34M39 49v8M39 71v12"/>
  <rect class="green" x="54" y="78" width="134" height="30"/>
  <rect class="wood" x="52" y="73" width="138" height="5" rx="2"/>
  <rect class="white" x="60" y="78" width="36" height="30"/>
  <rect class="dark" x="66" y="88" width="24" height="14" rx="2"/>
  <path d="M68 83h20M142 78v30M136 86v6M148 86v6M122 73V60a6 6 0 0 1 12 0"/>
  <path class="red" d="M67 61h22v9q0 3-3 3H70q-3 0-3-3zM63 61h30M78 57v4"/>
  if is_untidy {
    <path
      class="white mess"
      d="M148 68h32l-5 5h-22zM151 63h32l-5 5h-22zM146 58h32l-5 5h-22zM150 53h32l-5 5h-22zM159 42h12v11h-12zM171 44h4v6h-4"
    />
  }
}

view LivingRoom(is_untidy: Bool) {
  <rect class="red" x="54" y="62" width="88" height="34" rx="10"/>
  <path
    class="red"
    d="M44 84a7 7 0 0 1 14 0v5h80v-5a7 7 0 0 1 14 0v20H44zM52 104v5M144 104v5M98 63v26"
  />
  <path class="yellow" d="M16 40h16l6 18H10zM24 58v50M16 108h16"/>
  <path
    class="green"
    d="M177 92q-18-10-14-28q14 8 14 28q-6-24 2-40q8 18-2 40q4-18 16-22q0 16-16 22z"
  />
  <path class="wood" d="M167 92h20l-3 17h-14z"/>
  if is_untidy {
    <path class="yellow mess" d="M66 103l20-4l4 13l-20 4zM110 110h26v5h-26zM110 110l20-12"/>
  } else {
    <rect class="yellow" x="63" y="73" width="18" height="16" rx="4"/>
  }
}

view Bathroom(is_untidy: Bool) {
  <path d="M22 76V48q0-9 10-9t10 7"/>
  <path
    class="white"
    d="M35 52a7 7 0 0 1 14 0zM14 80h88v6q0 18-18 18H32q-18 0-18-18zM30 104l-3 5M86 104l3 5"
  />
  <rect class="white" x="10" y="75" width="96" height="6" rx="3"/>
  <path class="yellow" d="M70 68h9a5 5 0 1 1 8-3l4 1l-4 2q0 7-8 7t-9-7z"/>
  <path class="white" d="M170 60h18v28h-18zM146 86h42q0 12-12 14l2 9h-20l2-9q-14-2-14-14z"/>
  <path d="M116 52h28M175 66h5"/>
  if is_untidy {
    <path class="red mess" d="M108 114q2-10 12-8q8-6 14 1q8 0 8 7z"/>
  } else {
    <path class="red" d="M121 52h18v26h-18zM121 72h18"/>
  }
}

view Laundry(is_untidy: Bool) {
  <rect class="white" x="18" y="56" width="48" height="52" rx="4"/>
  <circle class="blue" cx="42" cy="87" r="14"/>
  <path d="M18 67h48M25 62h10M57 62h1M32 88q5-5 10 0t10 0M80 42q54 12 110 0"/>
  <path class="yellow" d="M102 46h22l7 8l-5 4l-3-3v17h-20V55l-3 3l-5-4z"/>
  <path class="red" d="M146 47h7v16h-12v-6h5zM165 46h7v16h-12v-6h5z"/>
  if is_untidy {
    <g class="mess">
      <path class="blue" d="M86 92q0-14 14-12q10-8 18 2q8 0 8 10z"/>
      <path class="green" d="M140 113q2-10 13-8q10-6 16 2q8 0 8 6z"/>
    </g>
  }
  <path class="wood" d="M82 90h48l-5 20H87zM96 95v10M106 95v10M116 95v10"/>
}

view Hall(is_untidy: Bool) {
  <path class="wood" d="M-2 52h16v14h16v14h16v14h16v14H-2z"/>
  <path class="blue" d="M140 106V56a20 20 0 0 1 40 0v50zM152 86h16"/>
  <circle class="white" cx="160" cy="56" r="9"/>
  <circle class="yellow" cx="146" cy="76" r="2.5"/>
  <path class="yellow" d="M80 46h44M92 46l8 8l3 26H81l3-26zM92 54v26"/>
  <path class="red" d="M111 46h6v26h-6z"/>
  if is_untidy {
    <g class="mess">
      <path class="white" d="M148 108l18-4l3 10l-18 4zM148 108l11 4l7-8"/>
      <path class="mud" d="M76 114h6M94 110h6M112 115h6M130 111h6"/>
    </g>
  }
}

view Garden(is_untidy: Bool) {
  <rect class="lawn" width="480" height="120"/>
  <path class="paving" d="M372 0h44q-6 60 30 120h-76q-12-60 2-120z"/>
  <path class="dark" d="M268 46h28l-3 40h-22zM265 41h34v5h-34z"/>
  <path class="blue" d="M308 46h28l-3 40h-22zM305 41h34v5h-34z"/>
  <path class="red" d="M180 86q0-14 14-14h14q10 0 10 14z"/>
  <path d="M212 73l18-27h8"/>
  <circle class="dark" cx="187" cy="88" r="6"/>
  <circle class="dark" cx="212" cy="88" r="6"/>
  for x in [34, 62, 90, 452] {
    <path d="M{x} 76v20l7-7"/>
    <circle class="white" cx={x} cy="70" r="8"/>
    <circle class="yellow" cx={x} cy="70" r="3"/>
  }
  if is_untidy {
    <path
      class="wood mess"
      d="M122 100q6-12 18-6q-6 12-18 6zM250 104q10-8 18 2q-10 8-18-2zM320 106q6-12 18-6q-6 12-18 6zM390 60q10-8 18 2q-10 8-18-2z"
    />
  }
}

view Sparkles() {
  for x in [52, 148] {
    <path class="sparkle" d="M{x} 36q1 8 8 9q-7 1-8 9q-1-8-8-9q7-1 8-9z"/>
  }
}

view Dust() {
  <g class="grime">
    <rect class="gloom" width="200" height="120"/>
    for x in [14, 66, 186] {
      <circle class="fluff" cx={x} cy="111" r="6"/>
      <path d="M{x - 2} 110v1M{x + 2} 110v1"/>
    }
  </g>
}

view Weeds() {
  <g class="grime">
    for x in [16, 76, 118, 156, 240, 300, 352, 464] {
      <path class="green" d="M{x} 118l-10-26l11 14l3-26l4 26l10-16l-7 28z"/>
    }
  </g>
}

view Cobweb() {
  <g class="cobweb">
    <path d="M0 30l46 2M0 30l36 24M0 30l12 40M46 32q-14 8-10 22q-18 0-24 16M30 31q-9 6-6 15q-12 0-16 10M15 31q-4 3-3 7q-6 0-8 5M66 0v58"/>
    <path d="M58 56l16 10M74 56l-16 10M57 61h18"/>
    <circle class="dark" cx="66" cy="61" r="4"/>
  </g>
}
