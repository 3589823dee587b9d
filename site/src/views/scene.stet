// What the camera sends to one phone, before the app draws over it.
import ../rules/camera { Projection, screen_size }
import ../rules/painting { back_to_front }
import ../rules/picture
import ../rules/show { Cue }
import ../rules/space { Block, Face }
import ../rules/stage { Table }

pub view Scene(cue: Cue, projection: Projection) {
  <svg
    class="scene"
    viewBox="0 0 {screen_size} {screen_size}"
    preserveAspectRatio="none"
    aria-hidden="true"
  >
    <Set table={cue.stage.table} projection={projection}/>
    for solid in back_to_front(cue.stage, projection.eye) {
      piece = cue.stage.pieces[solid.id]
      <g class="solid tone-{piece.item.color.name}" data-item={piece.item.name}>
        <Box block={solid.block} projection={projection}/>
        if cue.stage.label(piece) is some(label) {
          <Lid block={solid.block} projection={projection}/>
          <Label
            name={piece.item.name}
            face={label}
            projection={projection}
            is_featured={cue.featured == solid.id}
          />
        }
      </g>
    }
  </svg>
}

// The table, and a seated host behind it for scale.
view Set(table: Table, projection: Projection) {
  middle = table.width / 2
  host = Face { left: middle - 200, right: middle + 200, bottom: 0, top: 560, y: table.depth + 150 }

  if picture.laid_on(host, projection) is some(transform) {
    <g class="host" transform={transform}>
      <path d="M-215 520V150Q-215 20-85 -5L-38 -25V-70H38V-25L85 -5Q215 20 215 150V520Z"/>
      <ellipse cx="0" cy="-150" rx="80" ry="102"/>
      <circle cx="0" cy="-262" r="38"/>
    </g>
  }

  cloth = Block { left: 0, right: table.width, front: 0, back: table.depth, bottom: -750, top: 0 }

  <g class="cloth"><Box block={cloth} projection={projection}/></g>
}

view Box(block: Block, projection: Projection) {
  for facet in picture.facets(block, projection) key facet.facing {
    <polygon class="facet-{facet.facing.name}" points={facet.points}/>
  }
}

view Lid(block: Block, projection: Projection) {
  lid = Block { ..block, bottom: block.top - (block.top - block.bottom) / 7 }

  <g class="lid"><Box block={lid} projection={projection}/></g>
}

view Label(name: Str, face: Face, projection: Projection, is_featured: Bool) {
  <polygon class="label" class.featured={is_featured} points={picture.outline(face, projection)}/>

  transform = picture.laid_on(face, projection) else return
  lettering = picture.lettering(name, face.right - face.left, face.top - face.bottom)

  for index, line in lettering.lines key index {
    y = (F64(index) - F64(lettering.lines.size - 1) / 2.0) * 1.15 * lettering.size
    <text transform={transform} y={y} font-size={lettering.size}>{line}</text>
  }
}
