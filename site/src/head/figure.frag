#version 300 es
precision highp float;

in vec3 lit;
in float height;

out vec4 pixel;

void main() {
  // The shoulders fade away into whatever is behind the picture.
  float opacity = smoothstep(-204.0, -168.0, height);
  pixel = vec4(pow(clamp(lit, 0.0, 1.0), vec3(1.0 / 2.2)), 1.0) * opacity;
}
