#version 300 es
// Turns the figure, lights each vertex, and widens each hair toward the viewer.

layout(location = 0) in vec3 position;
layout(location = 1) in vec3 normal;
layout(location = 2) in vec3 color;
layout(location = 3) in vec3 grain;

uniform float turn;

out vec3 lit;
out float height;

// The picture is 380 mm across, and is centred a little below the eyes.
const float half_width = 190.0;
const float center_height = -26.0;
const float camera_distance = 1400.0;
const float tilt = 0.07;
const vec3 lamp = normalize(vec3(-0.45, 0.6, 0.75));

vec3 light_on(vec3 facing) {
  float key = smoothstep(-0.25, 1.0, dot(facing, lamp));
  float sky = 0.5 + 0.5 * facing.y;
  float rim = pow(1.0 - abs(facing.z), 2.5) * smoothstep(-0.1, 0.8, facing.x);
  return vec3(0.92, 0.87, 0.8) * key + vec3(0.2, 0.19, 0.2) * (0.8 + sky) + vec3(0.3, 0.4, 0.45) * rim;
}

void main() {
  mat3 spin = mat3(cos(turn), 0, -sin(turn), 0, 1, 0, sin(turn), 0, cos(turn));
  mat3 view = mat3(1, 0, 0, 0, cos(tilt), sin(tilt), 0, -sin(tilt), cos(tilt)) * spin;
  vec3 at = view * position;
  vec3 facing = normalize(view * normal);
  vec3 halfway = normalize(lamp + vec3(0, 0, 1));
  lit = color * light_on(facing);

  float width = length(grain);
  if (width > 0.0) {
    vec3 along = view * grain / width;
    at.xy += vec2(-along.y, along.x) / max(length(along.xy), 0.05) * width;
    float sheen = pow(max(1.0 - pow(abs(dot(along, halfway)), 2.0), 0.0), 30.0);
    lit += sqrt(color) * 0.22 * sheen * max(dot(facing, lamp), 0.0);
  } else {
    lit += color * 0.16 * pow(max(dot(facing, halfway), 0.0), 24.0);
  }

  height = position.y;
  float depth = 1.0 - at.z / camera_distance;
  gl_Position = vec4(vec2(at.x, at.y - center_height) / half_width, -at.z / 600.0, depth);
}
