.mat { position: relative; aspect-ratio: 1; user-select: none; -webkit-user-select: none }
.mat svg { position: absolute; inset: 0; width: 100%; height: 100% }

.ground {
  border-radius: 18px;
  background: radial-gradient(circle at 40% 30%, #ffffff14, #0000001f), var(--mat);
  box-shadow: 0 14px 30px -16px #000a;
}
.grid { fill: none; stroke: #d8fff4; stroke-width: 1px; vector-effect: non-scaling-stroke; opacity: 0.16 }

#mat { overflow: visible; touch-action: none }
.faults { fill: url(#stripes); pointer-events: none }
.selection { pointer-events: none }
.selection :global(.face) { fill: none; stroke: white; stroke-width: 4px; vector-effect: non-scaling-stroke }
.selection :global(.seams) { opacity: 0.35 }

.placed { cursor: grab }
.dragging { cursor: grabbing }
.held { opacity: 0.82; pointer-events: none }
.shadow { fill: #ffffff14; stroke: #ffffff70; stroke-width: 0.06; stroke-dasharray: 0.2 0.15 }
.shadow.fits { fill: #b9ffd9a0; stroke: white; stroke-width: 0.1; stroke-dasharray: none }
