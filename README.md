# dotgraph

A Stet package that writes your nodes, edges and clusters as DOT text, for Graphviz to draw.
